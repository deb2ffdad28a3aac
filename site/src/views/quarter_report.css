p { margin: 0; }
.remedies { margin-top: 0.4rem; }

@media print {
  .remedies { display: none; }
}
