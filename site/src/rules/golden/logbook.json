{"trips":[[0,{"sheet":{"details":{"driver":"Dana Whitfield","unit":"4417","truck":{"tank_size":120,"mpg":6.5,"gauge_at_start":"full"}},"entries":[],"answers":[],"next_id":11}}],[1,{"sheet":{"details":{"driver":"Ada","unit":"12","truck":{"tank_size":200,"mpg":6.5,"gauge_at_start":"unknown"}},"entries":[{"id":1,"odometer":1000,"paper":{"stop":"ohio"},"place":""},{"id":2,"odometer":1100,"paper":{"crossing":{"from":"ohio","to":"indiana"}},"place":""},{"id":3,"odometer":1250,"paper":{"stop":"indiana"},"place":""}],"answers":[],"next_id":4},"finished_on":"2027-01-08"}],[2,{"sheet":{"details":{"driver":"Ben","unit":"12","truck":{"tank_size":200,"mpg":6.5,"gauge_at_start":"unknown"}},"entries":[{"id":1,"odometer":1000,"paper":{"stop":"ohio"},"place":""},{"id":2,"odometer":1100,"paper":{"crossing":{"from":"ohio","to":"indiana"}},"place":""},{"id":3,"odometer":1250,"paper":{"stop":"indiana"},"place":""},{"id":4,"odometer":1050,"paper":{"fuel":{"state":"ohio","gallons":40.000,"cost":150.00,"is_fill_up":false}},"place":"Dayton"},{"id":5,"odometer":1050,"paper":{"fuel":{"state":"ohio","gallons":40.000,"cost":150.00,"is_fill_up":false}},"place":"dayton"}],"answers":[],"next_id":6},"finished_on":"2027-01-08"}]],"next_id":3,"last_opened":1}
