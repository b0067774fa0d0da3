{"quarter":{"year":2027,"number":1},"limits":{"boundary":5.00,"building":1.25},"probes":[{"id":1,"name":"GP-1","location":"","zone":"boundary"},{"id":2,"name":"Old","location":"","zone":"boundary"},{"id":3,"name":"B-1","location":"","zone":"building"},{"id":4,"name":"GP-2","location":"","zone":"boundary"}],"visits":[],"carried":[{"probe":2,"visit":2,"times_reused":0,"date":"2026-11-09","level":6.00,"limit":5.00},{"probe":3,"visit":2,"times_reused":0,"date":"2026-11-09","level":6.00,"limit":1.25}],"readings":[],"rechecks":[[{"probe":2,"visit":2,"carried":"2026-11-09"},{"all":[],"next_id":1}],[{"probe":3,"visit":2,"carried":"2026-11-09"},{"all":[{"id":1,"date":"2026-11-10","reading":{"measured":2.00}}],"next_id":2}]],"next_probe_id":5,"inherited_probes":[[1,1],[2,2],[3,3]],"removed_visits":[]}
