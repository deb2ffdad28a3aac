AL 86.75,32.7 88.2,35 85.6,35 85.18,32.87 84.93,32.28 85.13,31.75 85,31 87.6,31 87.4,30.65 87.5,30.28 88.4,30.38 88.47,31.9 88.1,34.88
AK 116.6,28.1 118.4,29.2 117.2,30.1 115,30.1 114.4,27.3 113.3,27 112.2,26 112.6,25.7 113.8,26.7 115.6,26.8 116.4,26.2 117.4,25 119,24.2 117.4,25.7 118.4,25.7 119.1,26.5 118.2,27.5 119.3,27.7 118.3,28.4 119.1,28.7
AZ 111.7,34.3 109.05,37 109.05,31.33 111.07,31.33 114.8,32.5 114.72,32.72 114.55,33.9 114.13,34.3 114.63,35 114.74,36.1 114.04,36.15 114.04,37
AR 92.45,34.85 94.62,36.5 90.15,36.5 90.07,36.3 90.37,36 89.72,36 90.1,35.4 90.3,35 90.6,34.4 91.15,33.6 91.16,33 94.04,33.02 94.04,33.55 94.48,33.64 94.43,35.4
CA 119.6,36.6 124.2,42 120,42 120,39 114.63,35 114.13,34.3 114.55,33.9 114.72,32.72 117.12,32.53 117.4,33.25 118.5,34 120.6,34.55 120.7,35.15 121.9,36.3 122.5,37.7 123.7,38.9 123.85,39.8 124.4,40.4 124.1,41.2
CO 105.55,39 109.05,41 104.05,41 102.05,41 102.05,40 102.05,37 103,37 109.05,37
CT 72.7,41.65 71.8,42.02 71.85,41.32 72.9,41.25 73.66,41 73.53,41.25 73.49,42.05
DE 75.45,38.85 75.42,39.8 75.55,39.55 75.35,39 75.08,38.8 75.05,38.45 75.7,38.46 75.79,39.72
DC 77.03,38.9 77.12,38.93 77.04,39 76.91,38.89 77.04,38.79
FL 81.6,28.3 87.5,30.28 87.4,30.65 87.6,31 85,31 84.86,30.71 82.2,30.57 82.05,30.37 81.95,30.8 81.45,30.7 81.2,29.6 80.55,28.45 80.03,26.8 80.15,25.7 80.45,25.2 81.1,25.15 81.75,25.95 82.75,27.7 82.7,28.9 83.7,29.9 84.25,30.08 85.3,29.68 86.3,30.37
GA 83.4,32.6 84.32,35 83.11,35 83.35,34.7 82.85,34.45 82.2,33.62 81.45,32.85 80.88,32.05 81.25,31.4 81.45,30.7 81.95,30.8 82.05,30.37 82.2,30.57 84.86,30.71 85,31 85.13,31.75 84.93,32.28 85.18,32.87 85.6,35
HI 108,25.7 108.4,26.5 107.6,26.2 107.1,25.6 107.9,25.2 108.2,24.9 108.5,25.1 108.7,25.8 108.35,26.1
ID 114.5,43.7 117.03,49 116.05,49 116.05,48 115.7,47.45 114.35,46.65 114.5,45.55 113.9,45.65 112.85,44.4 111.4,44.7 111.05,44.48 111.05,42 114.04,42 117.03,42 117.03,43.8 116.9,44.15 117.22,44.4 116.47,45.6 116.92,46 117.03,46.42
IL 89.2,40 87.8,42.5 87.52,41.7 87.53,39.35 87.52,38.7 87.95,38.25 88.03,37.8 88.1,37.48 88.5,37.38 88.45,37.07 89,37.22 89.13,36.98 89.45,37.1 89.52,37.7 90.36,38.22 90.12,38.83 90.65,38.92 91.4,39.75 91.42,40.38 90.95,40.95 91.05,41.4 90.4,41.55 90.15,41.95 90.64,42.5
IN 86.2,39.9 87.2,41.62 86.82,41.76 84.8,41.72 84.82,39.1 84.82,38.78 85.42,38.72 85.95,38 86.35,38.15 86.65,37.87 87.6,37.95 88.03,37.8 87.95,38.25 87.52,38.7 87.53,39.35 87.52,41.7
IA 93.5,42.05 91.22,43.5 91.07,42.75 90.64,42.5 90.15,41.95 90.4,41.55 91.05,41.4 90.95,40.95 91.42,40.38 91.73,40.61 95.77,40.58 95.9,41.35 96.45,42.5 96.6,42.75 96.45,43.5
KS 98.35,38.5 102.05,40 95.31,40 94.88,39.8 95.1,39.55 94.61,39.12 94.62,37 102.05,37
KY 85,37.55 84.82,39.1 84.35,39.05 83.7,38.63 82.9,38.73 82.59,38.42 82.5,37.95 81.97,37.54 82.75,37.05 83.68,36.6 88.07,36.67 88.05,36.5 89.45,36.5 89.13,36.98 89,37.22 88.45,37.07 88.5,37.38 88.1,37.48 88.03,37.8 87.6,37.95 86.65,37.87 86.35,38.15 85.95,38 85.42,38.72 84.82,38.78
LA 92.5,31.3 91.16,33 90.95,32.3 91.4,31.6 91.63,31 89.73,31 89.83,30.65 89.55,30.18 89.75,29.7 89.1,29.1 90,29.3 90.8,29.08 91.85,29.7 92.3,29.53 93.2,29.78 93.85,29.7 93.73,30.3 93.53,31.1 94.04,32 94.04,33.02
ME 69.2,45.3 70.3,45.9 70,46.7 69.22,47.45 68.9,47.2 68.25,47.35 67.79,47.06 67.78,45.7 67.42,45.55 67,44.8 68.1,44.35 68.9,44.35 69.2,43.95 70.15,43.7 70.7,43.07 70.97,43.4 71.08,45.3
MD 76.7,39.55 75.79,39.72 75.7,38.46 75.05,38.45 75.24,38.03 75.7,37.96 76.2,38.4 76.1,39.4 76.48,39 76.3,38 77.25,38.4 77.04,38.79 76.91,38.89 77.04,39 77.12,38.93 77.72,39.32 78.15,39.65 78.77,39.6 79.48,39.2 79.48,39.72
MA 71.9,42.38 73.26,42.75 72.46,42.73 71.3,42.7 70.82,42.87 70.65,42.63 71,42.33 70.5,41.78 70.05,41.8 70.15,42.07 69.93,41.67 70.65,41.53 71.12,41.5 71.38,42.02 71.8,42.02 73.49,42.05
MI 84.7,43.3 86.82,41.76 86.22,42.8 86.52,43.8 86.08,44.85 85.4,45.05 84.8,45.75 84.8,45.88 85.5,46.08 86.9,45.75 87.6,45.1 87.8,45.65 88.15,45.93 90.12,46.34 90.42,46.57 89,47 88,47.47 88.4,46.85 87.6,46.8 87.2,46.5 85,46.77 84.3,46.48 83.9,45.98 84.68,45.88 84.68,45.75 83.45,45.27 83.33,44.35 83.9,43.7 82.9,44.05 82.42,43 83.1,42.25 83.45,41.73 84.8,41.72
MN 94.4,46.2 95.15,49 95.1,49.37 94.65,48.72 93,48.6 91.5,48.07 89.55,48 91,47.45 92.1,46.75 92.29,46.65 92.29,46.08 92.88,45.6 92.77,44.75 91.4,43.95 91.22,43.5 96.45,43.5 96.45,45.3 96.85,45.6 96.56,45.94 96.8,47 97.1,48.1 97.23,49
MS 89.65,32.8 88.2,35 88.1,34.88 88.47,31.9 88.4,30.38 89.55,30.18 89.83,30.65 89.73,31 91.63,31 91.4,31.6 90.95,32.3 91.16,33 91.15,33.6 90.6,34.4 90.3,35
MO 92.5,38.3 95.77,40.58 91.73,40.61 91.42,40.38 91.4,39.75 90.65,38.92 90.12,38.83 90.36,38.22 89.52,37.7 89.45,37.1 89.13,36.98 89.45,36.5 89.72,36 90.37,36 90.07,36.3 90.15,36.5 94.62,36.5 94.62,37 94.61,39.12 95.1,39.55 94.88,39.8 95.31,40
MT 109.5,47 110,49 104.05,49 104.05,45.94 104.05,45 111.05,45 111.05,44.48 111.4,44.7 112.85,44.4 113.9,45.65 114.5,45.55 114.35,46.65 115.7,47.45 116.05,48 116.05,49
NE 99.7,41.5 104.05,43 98.5,43 97.95,42.77 97.25,42.85 96.45,42.5 95.9,41.35 95.77,40.58 95.31,40 102.05,40 102.05,41 104.05,41
NV 116.7,39.5 120,42 117.03,42 114.04,42 114.04,37 114.04,36.15 114.74,36.1 114.63,35 120,39
NH 71.6,43.5 71.08,45.3 70.97,43.4 70.7,43.07 70.82,42.87 71.3,42.7 72.46,42.73 72.4,43.45 72.03,44.3 71.6,44.5 71.5,45.01
NJ 74.55,39.85 74.7,41.36 73.9,41 74.1,40.6 74.25,40.48 73.98,40.4 74.15,39.65 74.9,38.95 74.95,39.2 75.55,39.55 75.42,39.8 74.73,40.15 75.19,40.58 75.13,40.97
NM 106.1,34.5 109.05,37 103,37 103,36.5 103.06,32 106.62,32 106.53,31.78 108.2,31.78 108.2,31.33 109.05,31.33
NY 75.3,42.9 78.9,42.85 79.05,43.27 76.9,43.3 76.2,43.55 76.3,44.15 74.9,45 73.34,45.01 73.42,43.6 73.25,43.55 73.26,42.75 73.49,42.05 73.53,41.25 73.66,41 73.6,40.9 71.9,41.05 73.2,40.63 74.1,40.6 73.9,41 74.7,41.36 75.05,41.6 75.35,42 79.76,42 79.76,42.27
NC 79.2,35.6 75.87,36.55 75.7,35.6 76.5,35.3 76.5,34.7 77.5,34.45 77.95,33.88 78.55,33.86 79.67,34.8 80.8,34.82 81.04,35.15 82.35,35.2 83.11,35 84.32,35 83.9,35.5 82.9,35.92 82.05,36.12 81.68,36.59
ND 100.45,47.45 104.05,49 97.23,49 97.1,48.1 96.8,47 96.56,45.94 104.05,45.94
OH 82.8,40.25 84.8,41.72 83.45,41.73 82.55,41.4 81.7,41.5 80.52,41.98 80.52,40.64 80.87,39.65 81.7,39.25 82.2,38.6 82.59,38.42 82.9,38.73 83.7,38.63 84.35,39.05 84.82,39.1
OK 97.3,35.5 103,37 102.05,37 94.62,37 94.62,36.5 94.43,35.4 94.48,33.64 95.25,33.92 96.35,33.72 97.15,33.75 98.1,34.1 99.2,34.25 100,34.56 100,36.5 103,36.5
OR 120.55,43.9 124,46.25 122.95,46.12 122.75,45.62 121.2,45.62 119,46 116.92,46 116.47,45.6 117.22,44.4 116.9,44.15 117.03,43.8 117.03,42 120,42 124.2,42 124.55,42.8 124.1,44
PA 77.7,40.85 80.52,41.98 79.76,42.27 79.76,42 75.35,42 75.05,41.6 74.7,41.36 75.13,40.97 75.19,40.58 74.73,40.15 75.42,39.8 75.79,39.72 79.48,39.72 80.52,39.72 80.52,40.64
RI 71.55,41.7 71.8,42.02 71.38,42.02 71.12,41.5 71.85,41.32
SC 80.8,33.85 83.11,35 82.35,35.2 81.04,35.15 80.8,34.82 79.67,34.8 78.55,33.86 79.2,33.2 80,32.6 80.88,32.05 81.45,32.85 82.2,33.62 82.85,34.45 83.35,34.7
SD 100.25,44.45 104.05,45.94 96.56,45.94 96.85,45.6 96.45,45.3 96.45,43.5 96.6,42.75 96.45,42.5 97.25,42.85 97.95,42.77 98.5,43 104.05,43 104.05,45
TN 86.4,35.8 89.45,36.5 88.05,36.5 88.07,36.67 83.68,36.6 81.68,36.59 82.05,36.12 82.9,35.92 83.9,35.5 84.32,35 85.6,35 88.2,35 90.3,35 90.1,35.4 89.72,36
TX 99.3,31.5 103,36.5 100,36.5 100,34.56 99.2,34.25 98.1,34.1 97.15,33.75 96.35,33.72 95.25,33.92 94.48,33.64 94.04,33.55 94.04,33.02 94.04,32 93.53,31.1 93.73,30.3 93.85,29.7 94.8,29.3 96.4,28.35 97.2,27.7 97.4,26.9 97.15,25.95 99.1,26.42 99.5,27.5 100.3,28.3 101.4,29.77 102.4,29.8 103.15,28.98 104.5,29.65 104.95,30.6 106.53,31.78 106.62,32 103.06,32
UT 111.65,39.3 114.04,42 111.05,42 111.05,41 109.05,41 109.05,37 114.04,37
VT 72.7,44.2 71.5,45.01 71.6,44.5 72.03,44.3 72.4,43.45 72.46,42.73 73.26,42.75 73.25,43.55 73.42,43.6 73.34,45.01
VA 78.5,37.5 81.97,37.54 81.6,37.2 80.3,37.5 79.65,38.58 79.25,38.48 78.4,39.17 78.35,39.45 77.83,39.13 77.72,39.32 77.12,38.93 77.04,38.79 77.25,38.4 76.3,38 76.35,37 75.98,36.95 75.98,37.3 75.7,37.96 75.24,38.03 75.92,37.1 75.87,36.55 81.68,36.59 83.68,36.6 82.75,37.05
WA 120.2,47.4 124.7,48.4 123.1,48.15 122.6,47.6 122.3,48 122.75,49 117.03,49 117.03,46.42 116.92,46 119,46 121.2,45.62 122.75,45.62 122.95,46.12 124,46.25 124.2,47.3
WV 80.8,38.6 80.52,40.64 80.52,39.72 79.48,39.72 79.48,39.2 78.77,39.6 78.15,39.65 77.72,39.32 77.83,39.13 78.35,39.45 78.4,39.17 79.25,38.48 79.65,38.58 80.3,37.5 81.6,37.2 81.97,37.54 82.5,37.95 82.59,38.42 82.2,38.6 81.7,39.25 80.87,39.65
WI 89.8,44.5 90.85,46.95 90.42,46.57 90.12,46.34 88.15,45.93 87.8,45.65 87.6,45.1 88,44.55 87.05,45.25 87.7,43.8 87.9,43.1 87.8,42.5 90.64,42.5 91.07,42.75 91.22,43.5 91.4,43.95 92.77,44.75 92.88,45.6 92.29,46.08 92.29,46.65 92.1,46.75
WY 107.55,43 111.05,45 104.05,45 104.05,43 104.05,41 109.05,41 111.05,41 111.05,42 111.05,44.48
