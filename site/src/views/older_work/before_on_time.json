{"title":"","log":"8:55:00 Amara Okafor joined the meeting\n9:05:35 Maria Ortiz joined the meeting\n9:19:00 Maria Ortiz left\n9:26:00 Robert Baptiste joined the meeting\n10:00:00 Meeting ended","docket":"9:05-9:20, 26-CV-0113\n9:25-9:40, 26-CV-0127","roster":"Amara Okafor, Judge, all\nMaria Ortiz, Defendant, 26-CV-0113\nRobert Baptiste, Defendant, 26-CV-0127","decisions":{},"grace":"two_minutes","paperwork_by_date":{"":{"entries":[],"notes":[],"signatures":{"by_case":{"26 cv 0113":{"name":"T. Brooks","paper":{"case_id":"26 cv 0113","heading":"","number":"26-CV-0113","title":"","heard":"9:05–9:20","cautions":[],"rows":[{"person_id":"amara okafor","name":"Amara Okafor","role":"Judge","devices":["Amara Okafor"],"status":"present","was_kept_waiting":false,"tally":{"attending":900,"courtroom":0,"waiting":0,"dropout":0,"away":0},"stretches":[{"span":{"start":32700,"end":33600},"presence":"attending"}],"remarks":[],"note":""},{"person_id":"maria ortiz","name":"Maria Ortiz","role":"Defendant","devices":["Maria Ortiz"],"status":"partly_present","was_kept_waiting":false,"tally":{"attending":805,"courtroom":0,"waiting":0,"dropout":0,"away":95},"stretches":[{"span":{"start":32700,"end":32735},"presence":"away"},{"span":{"start":32735,"end":33540},"presence":"attending"},{"span":{"start":33540,"end":33600},"presence":"away"}],"remarks":["Not connected, 1m 35s: 9:05:00–9:05:35, 9:19:00–9:20:00"],"note":""}],"onlookers":[],"dropout_limit":"2 minutes"}},"26 cv 0127":{"name":"T. Brooks","paper":{"case_id":"26 cv 0127","heading":"","number":"26-CV-0127","title":"","heard":"9:25–9:40","cautions":[],"rows":[{"person_id":"amara okafor","name":"Amara Okafor","role":"Judge","devices":["Amara Okafor"],"status":"present","was_kept_waiting":false,"tally":{"attending":900,"courtroom":0,"waiting":0,"dropout":0,"away":0},"stretches":[{"span":{"start":33900,"end":34800},"presence":"attending"}],"remarks":[],"note":""},{"person_id":"robert baptiste","name":"Robert Baptiste","role":"Defendant","devices":["Robert Baptiste"],"status":"partly_present","was_kept_waiting":false,"tally":{"attending":840,"courtroom":0,"waiting":0,"dropout":0,"away":60},"stretches":[{"span":{"start":33900,"end":33960},"presence":"away"},{"span":{"start":33960,"end":34800},"presence":"attending"}],"remarks":["Not connected, 1m 00s: 9:25:00–9:26:00"],"note":""}],"onlookers":[],"dropout_limit":"2 minutes"}}}}}},"early_paperwork":{"entries":[],"notes":[],"signatures":{"by_case":{}}}}
