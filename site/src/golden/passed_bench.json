{"watches":[{"id":1,"name":"Seamaster","job":{"earlier":[],"round":{"limits":{"band":{"low":-50,"high":100},"min_amplitude":220,"settling_seconds":30,"positions":["dial_up","dial_down","crown_down","crown_left","crown_up"]},"readings":[["dial_up",{"rate":10,"amplitude":270,"laid_at":"2027-03-01T09:00:02.000252Z","settling_seconds":30,"taken_at":"2027-03-01T09:00:33.000252Z"}],["dial_down",{"rate":20,"amplitude":270,"laid_at":"2027-03-01T09:00:34.000252Z","settling_seconds":30,"taken_at":"2027-03-01T09:01:05.000252Z"}],["crown_down",{"rate":30,"amplitude":270,"laid_at":"2027-03-01T09:01:06.000252Z","settling_seconds":30,"taken_at":"2027-03-01T09:01:37.000252Z"}],["crown_left",{"rate":40,"amplitude":270,"laid_at":"2027-03-01T09:01:38.000252Z","settling_seconds":30,"taken_at":"2027-03-01T09:02:09.000252Z"}],["crown_up",{"rate":50,"amplitude":270,"laid_at":"2027-03-02T10:02:10.000252Z","settling_seconds":30,"taken_at":"2027-03-02T10:02:41.000252Z"}]],"replaced":[]},"wound_at":"2027-03-01T09:00:01.000252Z","stage":{"timed":{"position":"crown_up","since":"2027-03-02T10:02:10.000252Z"}}}}],"next_id":2,"defaults":{"band":{"low":-50,"high":100},"min_amplitude":220,"settling_seconds":30,"positions":["dial_up","dial_down","crown_down","crown_left","crown_up"]},"set_aside":[]}
