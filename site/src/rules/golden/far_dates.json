{"trips":[[0,{"sheet":{"details":{"driver":"Ada","unit":"12","truck":{"tank_size":200,"mpg":6.5,"gauge_at_start":"unknown"}},"entries":[],"answers":[],"next_id":1}}],[1,{"sheet":{"details":{"driver":"Ada","unit":"12","truck":{"tank_size":200,"mpg":6.5,"gauge_at_start":"unknown"}},"entries":[{"id":1,"odometer":1000,"paper":{"stop":"ohio"},"place":"","day":"2026-07-01"},{"id":2,"odometer":1100,"paper":{"stop":"ohio"},"place":"","day":"2026-07-01"},{"id":3,"odometer":1200,"paper":{"stop":"ohio"},"place":"","day":"2026-09-15"},{"id":4,"odometer":1300,"paper":{"stop":"ohio"},"place":"","day":"2026-09-15"}],"answers":[{"question":{"entry_id":4,"odometer":1300,"doubt":{"far_apart":["2026-09-15","2026-07-01",1000]}},"explanation":"It's so."}],"next_id":5},"finished_on":"2027-01-08"}]],"next_id":2,"last_opened":1,"unread":[]}
