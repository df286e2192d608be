{"watches":[{"id":2,"name":"Sleepy Sam","job":{"earlier":[],"round":{"limits":{"band":{"low":-50,"high":100},"min_amplitude":220,"settling_seconds":3,"positions":["dial_up","dial_down","crown_down","crown_left","crown_up"]},"readings":[]},"stage":"in_hand"},"practice":{"lesson":"sleepy","lever":0,"is_mended":false}},{"id":1,"name":"Seamaster","job":{"earlier":[{"limits":{"band":{"low":-50,"high":100},"min_amplitude":220,"settling_seconds":30,"positions":["dial_up","dial_down","crown_down","crown_left","crown_up"]},"readings":[["dial_up",{"rate":240,"amplitude":270,"laid_at":"2027-03-01T09:00:01.000252Z","settling_seconds":30,"taken_at":"2027-03-01T09:00:32.000252Z"}]]}],"round":{"opened_by":{"work":"slowed","note":"a hair","made_at":"2027-03-01T09:00:32.000252Z"},"limits":{"band":{"low":-50,"high":100},"min_amplitude":220,"settling_seconds":30,"positions":["dial_up","dial_down","crown_down","crown_left","crown_up"]},"readings":[["dial_up",{"rate":40,"amplitude":270,"laid_at":"2027-03-01T09:00:33.000252Z","settling_seconds":30,"taken_at":"2027-03-01T09:01:04.000252Z"}]]},"wound_at":"2027-03-01T09:00:32.000252Z","stage":{"timed":{"position":"dial_up","since":"2027-03-01T09:00:33.000252Z"}}}}],"next_id":3,"defaults":{"band":{"low":-50,"high":100},"min_amplitude":220,"settling_seconds":30,"positions":["dial_up","dial_down","crown_down","crown_left","crown_up"]}}
