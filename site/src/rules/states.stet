// The fifty states, and the District of Columbia, which a trip report treats as one more.

pub table State        | code: Str | label: Str {
  alabama              | "AL"      | "Alabama"
  alaska               | "AK"      | "Alaska"
  arizona              | "AZ"      | "Arizona"
  arkansas             | "AR"      | "Arkansas"
  california           | "CA"      | "California"
  colorado             | "CO"      | "Colorado"
  connecticut          | "CT"      | "Connecticut"
  delaware             | "DE"      | "Delaware"
  district_of_columbia | "DC"      | "District of Columbia"
  florida              | "FL"      | "Florida"
  georgia              | "GA"      | "Georgia"
  hawaii               | "HI"      | "Hawaii"
  idaho                | "ID"      | "Idaho"
  illinois             | "IL"      | "Illinois"
  indiana              | "IN"      | "Indiana"
  iowa                 | "IA"      | "Iowa"
  kansas               | "KS"      | "Kansas"
  kentucky             | "KY"      | "Kentucky"
  louisiana            | "LA"      | "Louisiana"
  maine                | "ME"      | "Maine"
  maryland             | "MD"      | "Maryland"
  massachusetts        | "MA"      | "Massachusetts"
  michigan             | "MI"      | "Michigan"
  minnesota            | "MN"      | "Minnesota"
  mississippi          | "MS"      | "Mississippi"
  missouri             | "MO"      | "Missouri"
  montana              | "MT"      | "Montana"
  nebraska             | "NE"      | "Nebraska"
  nevada               | "NV"      | "Nevada"
  new_hampshire        | "NH"      | "New Hampshire"
  new_jersey           | "NJ"      | "New Jersey"
  new_mexico           | "NM"      | "New Mexico"
  new_york             | "NY"      | "New York"
  north_carolina       | "NC"      | "North Carolina"
  north_dakota         | "ND"      | "North Dakota"
  ohio                 | "OH"      | "Ohio"
  oklahoma             | "OK"      | "Oklahoma"
  oregon               | "OR"      | "Oregon"
  pennsylvania         | "PA"      | "Pennsylvania"
  rhode_island         | "RI"      | "Rhode Island"
  south_carolina       | "SC"      | "South Carolina"
  south_dakota         | "SD"      | "South Dakota"
  tennessee            | "TN"      | "Tennessee"
  texas                | "TX"      | "Texas"
  utah                 | "UT"      | "Utah"
  vermont              | "VT"      | "Vermont"
  virginia             | "VA"      | "Virginia"
  washington           | "WA"      | "Washington"
  west_virginia        | "WV"      | "West Virginia"
  wisconsin            | "WI"      | "Wisconsin"
  wyoming              | "WY"      | "Wyoming"
}

// The states that have this code or whose whole names start like this, with the likeliest first.
pub fn matching(typed: Str) -> List<State> {
  start = typed.trim().lower_ascii()
  found = State.all.filter(state => {
    state.is_called(start) or state.label.lower_ascii().starts_with(start)
  })

  found.sorted_by(state => not state.is_called(start))
}

// Reads a code, a name, or enough of a name to leave no doubt.
pub fn read(typed: Str) -> State? {
  match matching(typed) {
    [only] => only
    [first, ..] if first.is_called(typed.trim()) => first
    else => none
  }
}

fn State.is_called(self, word: Str) -> Bool {
  @code.equals_no_case_ascii(word) or @label.equals_no_case_ascii(word)
}

test "every state is read by its code and by its name" {
  for state in State.all {
    expect read(state.code) == state and read(state.label) == state
  }
}

expect read(" tex ") == :texas
expect read("miss") is none and read("") is none and read("Ontario") is none
expect matching("mi") == [:michigan, :minnesota, :mississippi, :missouri]
expect matching("dak").is_empty() and matching("north d") == [:north_dakota]
