// The fifty states, and the District of Columbia, which a trip report treats as one more.

pub table State        | code: Str | label: Str {
  alabama              | "AL"      | "Alabama"
  alaska               | "AK"      | "Alaska"
  arizona              | "AZ"      | "Arizona"
  arkansas             | "AR"      | "Arkansas"
  california           | "CA"      | "California"
  colorado             | "CO"      | "Colorado"
  connecticut          | "CT"      | "Connecticut"
  delaware             | "DE"      | "Delaware"
  district_of_columbia | "DC"      | "District of Columbia"
  florida              | "FL"      | "Florida"
  georgia              | "GA"      | "Georgia"
  hawaii               | "HI"      | "Hawaii"
  idaho                | "ID"      | "Idaho"
  illinois             | "IL"      | "Illinois"
  indiana              | "IN"      | "Indiana"
  iowa                 | "IA"      | "Iowa"
  kansas               | "KS"      | "Kansas"
  kentucky             | "KY"      | "Kentucky"
  louisiana            | "LA"      | "Louisiana"
  maine                | "ME"      | "Maine"
  maryland             | "MD"      | "Maryland"
  massachusetts        | "MA"      | "Massachusetts"
  michigan             | "MI"      | "Michigan"
  minnesota            | "MN"      | "Minnesota"
  mississippi          | "MS"      | "Mississippi"
  missouri             | "MO"      | "Missouri"
  montana              | "MT"      | "Montana"
  nebraska             | "NE"      | "Nebraska"
  nevada               | "NV"      | "Nevada"
  new_hampshire        | "NH"      | "New Hampshire"
  new_jersey           | "NJ"      | "New Jersey"
  new_mexico           | "NM"      | "New Mexico"
  new_york             | "NY"      | "New York"
  north_carolina       | "NC"      | "North Carolina"
  north_dakota         | "ND"      | "North Dakota"
  ohio                 | "OH"      | "Ohio"
  oklahoma             | "OK"      | "Oklahoma"
  oregon               | "OR"      | "Oregon"
  pennsylvania         | "PA"      | "Pennsylvania"
  rhode_island         | "RI"      | "Rhode Island"
  south_carolina       | "SC"      | "South Carolina"
  south_dakota         | "SD"      | "South Dakota"
  tennessee            | "TN"      | "Tennessee"
  texas                | "TX"      | "Texas"
  utah                 | "UT"      | "Utah"
  vermont              | "VT"      | "Vermont"
  virginia             | "VA"      | "Virginia"
  washington           | "WA"      | "Washington"
  west_virginia        | "WV"      | "West Virginia"
  wisconsin            | "WI"      | "Wisconsin"
  wyoming              | "WY"      | "Wyoming"
}
