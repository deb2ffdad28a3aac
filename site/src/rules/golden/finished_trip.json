{"sheet":{"details":{"driver":"Ada","unit":"12","truck":{"tank_size":123,"mpg":6.7,"gauge_at_start":"quarter"}},"entries":[
  {"id":1,"odometer":1000,"paper":{"stop":"texas"},"place":"","day":"2027-01-05"},
  {"id":2,"odometer":1051,"paper":{"fuel":{"state":"texas","gallons":140.500,"is_fill_up":false}},"place":""},
  {"id":3,"odometer":1103,"paper":{"crossing":{"from":"texas","to":"arkansas"}},"place":""},
  {"id":4,"odometer":1103,"paper":{"fuel":{"state":"arkansas","gallons":61.250,"is_fill_up":true}},"place":""},
  {"id":5,"odometer":1103,"paper":{"stop":"arkansas"},"place":"","day":"2027-01-04"},
  {"id":6,"odometer":1511,"paper":{"fuel":{"state":"utah","gallons":11.111,"is_fill_up":true}},"place":""},
  {"id":7,"odometer":2702,"paper":{"stop":"arkansas"},"place":""}
],"answers":[
  {"question":{"entry_id":6,"odometer":1511,"doubt":{"misplaced_fuel":[11.111,"utah","arkansas"]}},"explanation":"It's as printed."},
  {"question":{"entry_id":2,"odometer":1051,"doubt":{"tank":{"too_much_to_fit":[140.500,117.373]}}},"explanation":"It's as printed."},
  {"question":{"entry_id":6,"odometer":1511,"doubt":{"tank":{"too_little_to_fill":[1103,11.111,25.305]}}},"explanation":"It's as printed."},
  {"question":{"entry_id":7,"odometer":2702,"doubt":{"tank":{"ran_dry":[1511,2541,19.209]}}},"explanation":"It's as printed."},
  {"question":{"entry_id":5,"odometer":1103,"doubt":{"early_date":["2027-01-04","2027-01-05",1000]}},"explanation":"It's as printed."}
],"next_id":8},"finished_on":"2027-01-08"}
