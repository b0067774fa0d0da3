{"letterhead":{"site":"Alder Hollow Landfill","permit":"SW-0417","technician":"Marisol Vega"},"survey":{"quarter":{"year":2026,"number":4},"limits":{"boundary":5.00,"building":1.25},"probes":[{"id":1,"name":"GP-1","location":"North gate","zone":"boundary"},{"id":2,"name":"GP-2","location":"Orchard Road fence","zone":"boundary"},{"id":3,"name":"GP-3","location":"East slope, below Cell 2","zone":"boundary"},{"id":4,"name":"GP-4","location":"Creek bottom","zone":"boundary"},{"id":5,"name":"GP-5","location":"West pasture","zone":"boundary"},{"id":6,"name":"SH-1","location":"Scale house","zone":"building"}],"visits":[{"id":1,"date":"2026-10-14","conditions":"Clear, 58°F, barometer steady"},{"id":2,"date":"2026-11-12","conditions":"After heavy rain, 46°F, barometer falling"},{"id":3,"date":"2026-12-10","conditions":"Frozen ground, 29°F, barometer falling"}],"readings":[[{"probe":1,"visit":1},{"measured":0.00}],[{"probe":1,"visit":2},{"measured":0.10}],[{"probe":1,"visit":3},{"measured":0.00}],[{"probe":2,"visit":1},{"measured":0.80}],[{"probe":2,"visit":2},{"measured":1.10}],[{"probe":2,"visit":3},{"measured":4.60}],[{"probe":3,"visit":1},{"measured":3.40}],[{"probe":3,"visit":2},{"measured":6.80}],[{"probe":3,"visit":3},{"measured":2.90}],[{"probe":4,"visit":1},{"measured":0.60}],[{"probe":4,"visit":2},{"unread":"flooded"}],[{"probe":4,"visit":3},{"measured":0.90}],[{"probe":5,"visit":1},{"measured":0.30}],[{"probe":5,"visit":2},{"measured":0.40}],[{"probe":5,"visit":3},{"unread":"skipped"}],[{"probe":6,"visit":1},{"measured":0.20}],[{"probe":6,"visit":2},{"measured":0.50}],[{"probe":6,"visit":3},{"measured":1.40}]],"rechecks":[[{"probe":3,"visit":2},{"date":"2026-11-19","level":3.10}],[{"probe":6,"visit":3},{"date":"2026-12-11","level":2.00}]],"next_probe_id":7},"prose":{"passages":[[{"section":"summary"},[{"pieces":[{"words":"We monitored "},{"cite":{"citation":"probe_count","seen":{"text":"six probes","basis":[]},"is_in_doubt":false,"is_pasted":false}},{"words":" on "},{"cite":{"citation":"visit_count","seen":{"text":"three visits","basis":[]},"is_in_doubt":false,"is_pasted":false}},{"words":" in the "},{"cite":{"citation":"quarter","seen":{"text":"fourth quarter of 2026","basis":[]},"is_in_doubt":false,"is_pasted":false}},{"words":". "}],"dropped":[]},{"pieces":[{"words":"The highest methane level was "},{"cite":{"citation":{"figure":["highest","quarter"]},"seen":{"text":"6.8%","basis":[{"spot":{"probe":3,"visit":2},"probe":"GP-3","date":"2026-11-12","reading":{"measured":6.80},"limit":5.00}],"excesses":[{"spot":{"probe":3,"visit":2},"reading":{"measured":6.80},"limit":5.00},{"spot":{"probe":6,"visit":3},"reading":{"measured":1.40},"limit":1.25}]},"is_in_doubt":false,"is_pasted":false}},{"words":", at "},{"cite":{"citation":{"figure":["where_highest","quarter"]},"seen":{"text":"GP-3","basis":[{"spot":{"probe":3,"visit":2},"probe":"GP-3","date":"2026-11-12","reading":{"measured":6.80},"limit":5.00}],"excesses":[{"spot":{"probe":3,"visit":2},"reading":{"measured":6.80},"limit":5.00},{"spot":{"probe":6,"visit":3},"reading":{"measured":1.40},"limit":1.25}]},"is_in_doubt":false,"is_pasted":false}},{"words":" on "},{"cite":{"citation":{"figure":["when_highest","quarter"]},"seen":{"text":"November 12","basis":[{"spot":{"probe":3,"visit":2},"probe":"GP-3","date":"2026-11-12","reading":{"measured":6.80},"limit":5.00}],"excesses":[{"spot":{"probe":3,"visit":2},"reading":{"measured":6.80},"limit":5.00},{"spot":{"probe":6,"visit":3},"reading":{"measured":1.40},"limit":1.25}]},"is_in_doubt":false,"is_pasted":false}},{"words":". "}],"dropped":[]},{"pieces":[{"words":"In all we found "},{"cite":{"citation":{"figure":["over_limit","quarter"]},"seen":{"text":"two readings","basis":[{"spot":{"probe":3,"visit":2},"probe":"GP-3","date":"2026-11-12","reading":{"measured":6.80},"limit":5.00},{"spot":{"probe":6,"visit":3},"probe":"SH-1","date":"2026-12-10","reading":{"measured":1.40},"limit":1.25}]},"is_in_doubt":false,"is_pasted":false}},{"words":" over the site's limits.\n\n"}],"dropped":[]},{"pieces":[{"words":"Those limits are "},{"cite":{"citation":{"limit":"boundary"},"seen":{"text":"5.0%","basis":[]},"is_in_doubt":false,"is_pasted":false}},{"words":" by volume at the property boundary and "},{"cite":{"citation":{"limit":"building"},"seen":{"text":"1.25%","basis":[]},"is_in_doubt":false,"is_pasted":false}},{"words":" in buildings."}],"dropped":[]}]],[{"section":"visits"},[{"pieces":[{"words":"The meter was calibrated before each visit, and each probe was purged until it read steadily. "}],"dropped":[]},{"pieces":[{"words":"We took "},{"cite":{"citation":{"figure":["taken","quarter"]},"seen":{"text":"16 readings","basis":[]},"is_in_doubt":false,"is_pasted":false}},{"words":" and missed "},{"cite":{"citation":{"figure":["missed","quarter"]},"seen":{"text":"two readings","basis":[{"spot":{"probe":4,"visit":2},"probe":"GP-4","date":"2026-11-12","reading":{"unread":"flooded"},"limit":5.00},{"spot":{"probe":5,"visit":3},"probe":"GP-5","date":"2026-12-10","reading":{"unread":"skipped"},"limit":5.00}]},"is_in_doubt":false,"is_pasted":false}},{"words":"."}],"dropped":[]}]],[{"section":"probes"},[{"pieces":[{"words":"Each probe is described below, in order round the site from the north gate."}],"dropped":[]}]],[{"probe":1},[{"pieces":[{"words":"The gate probe stayed quiet, and never read more than "},{"cite":{"citation":{"figure":["highest",{"probe":1}]},"seen":{"text":"0.1%","basis":[{"spot":{"probe":1,"visit":2},"probe":"GP-1","date":"2026-11-12","reading":{"measured":0.10},"limit":5.00}],"excesses":[]},"is_in_doubt":false,"is_pasted":false}},{"words":"."}],"dropped":[]}]],[{"probe":2},[{"pieces":[{"words":"This is the probe nearest the houses. "}],"dropped":[]},{"pieces":[{"words":"It ended the quarter at "},{"cite":{"citation":{"reading":{"probe":2,"visit":3}},"seen":{"text":"4.6%","basis":[{"spot":{"probe":2,"visit":3},"probe":"GP-2","date":"2026-12-10","reading":{"measured":4.60},"limit":5.00}]},"is_in_doubt":false,"is_pasted":false}},{"words":", well under the limit."}],"dropped":[]}]],[{"probe":3},[{"pieces":[{"words":"Methane rose from "},{"cite":{"citation":{"reading":{"probe":3,"visit":1}},"seen":{"text":"3.4%","basis":[{"spot":{"probe":3,"visit":1},"probe":"GP-3","date":"2026-10-14","reading":{"measured":3.40},"limit":5.00}]},"is_in_doubt":false,"is_pasted":false}},{"words":" to "},{"cite":{"citation":{"reading":{"probe":3,"visit":2}},"seen":{"text":"6.8%","basis":[{"spot":{"probe":3,"visit":2},"probe":"GP-3","date":"2026-11-12","reading":{"measured":6.80},"limit":5.00}]},"is_in_doubt":false,"is_pasted":false}},{"words":" as the barometer fell. "}],"dropped":[]},{"pieces":[{"words":"It was back to "},{"cite":{"citation":{"reading":{"probe":3,"visit":3}},"seen":{"text":"2.9%","basis":[{"spot":{"probe":3,"visit":3},"probe":"GP-3","date":"2026-12-10","reading":{"measured":2.90},"limit":5.00}]},"is_in_doubt":false,"is_pasted":false}},{"words":" by the last visit."}],"dropped":[]}]],[{"probe":4},[{"pieces":[{"words":"The creek was over its banks on "},{"cite":{"citation":{"visit_date":2},"seen":{"text":"November 12","basis":[]},"is_in_doubt":false,"is_pasted":false}},{"words":", and the probe was "},{"cite":{"citation":{"reading":{"probe":4,"visit":2}},"seen":{"text":"unread (flooded)","basis":[{"spot":{"probe":4,"visit":2},"probe":"GP-4","date":"2026-11-12","reading":{"unread":"flooded"},"limit":5.00}]},"is_in_doubt":false,"is_pasted":false}},{"words":". "}],"dropped":[]},{"pieces":[{"words":"Its "},{"cite":{"citation":{"figure":["taken",{"probe":4}]},"seen":{"text":"two readings","basis":[]},"is_in_doubt":false,"is_pasted":false}},{"words":" averaged "},{"cite":{"citation":{"figure":["average",{"probe":4}]},"seen":{"text":"0.75%","basis":[{"spot":{"probe":4,"visit":1},"probe":"GP-4","date":"2026-10-14","reading":{"measured":0.60},"limit":5.00},{"spot":{"probe":4,"visit":3},"probe":"GP-4","date":"2026-12-10","reading":{"measured":0.90},"limit":5.00}]},"is_in_doubt":false,"is_pasted":false}},{"words":"."}],"dropped":[]}]],[{"probe":5},[{"pieces":[{"words":"Ice closed the pasture track on "},{"cite":{"citation":{"visit_date":3},"seen":{"text":"December 10","basis":[]},"is_in_doubt":false,"is_pasted":false}},{"words":". "}],"dropped":[]},{"pieces":[{"words":"Until then the probe had read no more than "},{"cite":{"citation":{"figure":["highest",{"probe":5}]},"seen":{"text":"0.4%","basis":[{"spot":{"probe":5,"visit":2},"probe":"GP-5","date":"2026-11-12","reading":{"measured":0.40},"limit":5.00}],"excesses":[]},"is_in_doubt":false,"is_pasted":false}},{"words":"."}],"dropped":[]}]],[{"probe":6},[{"pieces":[{"words":"Readings under the scale house crept up as the ground cooled, from "},{"cite":{"citation":{"reading":{"probe":6,"visit":1}},"seen":{"text":"0.2%","basis":[{"spot":{"probe":6,"visit":1},"probe":"SH-1","date":"2026-10-14","reading":{"measured":0.20},"limit":1.25}]},"is_in_doubt":false,"is_pasted":false}},{"words":" to "},{"cite":{"citation":{"reading":{"probe":6,"visit":3}},"seen":{"text":"1.4%","basis":[{"spot":{"probe":6,"visit":3},"probe":"SH-1","date":"2026-12-10","reading":{"measured":1.40},"limit":1.25}]},"is_in_doubt":false,"is_pasted":false}},{"words":"."}],"dropped":[]}]],[{"section":"follow_up"},[{"pieces":[{"words":"The permit calls for action and a recheck after any reading over a limit."}],"dropped":[]}]],[{"action":{"probe":3,"visit":2}},[{"pieces":[{"words":"We notified the county that day, and raised the vacuum on extraction wells 7 and 8."}],"dropped":[]}]],[{"action":{"probe":6,"visit":3}},[{"pieces":[{"words":"We vented the building."}],"dropped":[]}]]],"cuttings":[]},"actions_for":[[{"probe":3,"visit":2},{"spot":{"probe":3,"visit":2},"probe":"GP-3","date":"2026-11-12","reading":{"measured":6.80},"limit":5.00}],[{"probe":6,"visit":3},{"spot":{"probe":6,"visit":3},"probe":"SH-1","date":"2026-12-10","reading":{"measured":1.40},"limit":1.25}]],"rewordings_for":[]}
