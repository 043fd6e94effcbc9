{"title":"","log":"8:55:00 Amara Okafor joined the meeting\n9:00:00 Sam Whitfield joined the meeting\n10:00:00 Meeting ended","docket":"9:05-9:20, 26-CV-0113\n9:25-9:40, 26-CV-0127","roster":"Amara Okafor, Judge, all\nMaria Ortiz, Defendant, 26-CV-0113\nAlma Reyes, Witness, 26-CV-0113\nRobert Baptiste, Defendant, 26-CV-0127\nSam Whitfield, Counsel, 26-CV-0113","decisions":{"Sam Whitfield@32400#1":{"identity":{"people":["sam whitfield","maria ortiz"]},"matched":"sam whitfield","pointed_to":["sam whitfield"],"seen":{"date":"","names":["Sam Whitfield"],"email":"","is_mixed_up":false,"joined":32400,"length":3600,"others":[]},"is_in_doubt":false,"is_superseded":false}},"grace":"two_minutes","paperwork_by_date":{"":{"entries":[],"notes":[],"signatures":{"by_case":{"26 cv 0113":{"name":"T. Brooks","paper":{"case_id":"26 cv 0113","heading":"","number":"26-CV-0113","title":"","heard":"9:05–9:20","cautions":[],"rows":[{"person_id":"amara okafor","name":"Amara Okafor","role":"Judge","devices":["Amara Okafor"],"status":"present","was_kept_waiting":false,"tally":{"attending":900,"courtroom":0,"waiting":0,"dropout":0,"away":0},"stretches":[{"span":{"start":32700,"end":33600},"presence":"attending"}],"remarks":[],"note":""},{"person_id":"maria ortiz","name":"Maria Ortiz","role":"Defendant","devices":["Sam Whitfield"],"status":"present","was_kept_waiting":false,"tally":{"attending":900,"courtroom":0,"waiting":0,"dropout":0,"away":0},"stretches":[{"span":{"start":32700,"end":33600},"presence":"attending"}],"remarks":[],"note":""},{"person_id":"alma reyes","name":"Alma Reyes","role":"Witness","devices":[],"status":"absent","was_kept_waiting":false,"tally":{"attending":0,"courtroom":0,"waiting":0,"dropout":0,"away":900},"stretches":[{"span":{"start":32700,"end":33600},"presence":"away"}],"remarks":[],"note":""},{"person_id":"sam whitfield","name":"Sam Whitfield","role":"Counsel","devices":["Sam Whitfield"],"status":"present","was_kept_waiting":false,"tally":{"attending":900,"courtroom":0,"waiting":0,"dropout":0,"away":0},"stretches":[{"span":{"start":32700,"end":33600},"presence":"attending"}],"remarks":[],"note":""}],"onlookers":[],"dropout_limit":"2 minutes"}}}}}},"early_paperwork":{"entries":[],"notes":[],"signatures":{"by_case":{}}},"has_read_log":true}
