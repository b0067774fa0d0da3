{"passages":[[{"section":"summary"},[{"pieces":[{"words":"The sign read “Closed.” We left at 3 p.m. "}],"dropped":[]},{"pieces":[{"words":"No odor was noticed."}],"carried":"No odor was noticed.","dropped":[]}]],[{"section":"visits"},[{"pieces":[{"words":"The gate read “Shut.” It rained."}],"carried":"The gate read “Shut.” It rained.","dropped":[]}]],[{"probe":1},[{"pieces":[{"words":"It read "},{"cite":{"citation":{"reading":{"probe":1,"visit":1}},"seen":{"text":"1.0%","basis":[{"spot":{"probe":1,"visit":1},"probe":"GP-1","date":"2026-10-05","reading":{"measured":1.00},"limit":5.00}]},"is_in_doubt":false,"is_pasted":false}},{"words":" at 9 a.m. "}],"dropped":[]},{"pieces":[{"words":"Thursday, well under the limit. "}],"dropped":[{"citation":{"limit":"boundary"},"seen":{"text":"5.0%","basis":[]},"is_in_doubt":false,"is_pasted":false}]},{"pieces":[{"words":"All was calm."}],"dropped":[]}]]],"cuttings":[{"pieces":[{"words":"Thursday, well under "},{"cite":{"citation":{"limit":"boundary"},"seen":{"text":"5.0%","basis":[]},"is_in_doubt":false,"is_pasted":false}},{"words":". "}],"dropped":[]}]}
