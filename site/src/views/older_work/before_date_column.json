{"title":"","log":"Date, Name, Join Time, Leave Time, In Waiting Room\n2027-01-08, Amara Okafor, 8:55:00, 10:00:00, No\n2027-01-08, Maria Ortiz, 9:00:00, 9:30:00, No","docket":"9:05-9:20, 26-CV-0113","roster":"Amara Okafor, Judge, all\nMaria Ortiz, Defendant, 26-CV-0113\nAlma Reyes, Witness, 26-CV-0113\nSam Whitfield, Counsel, 26-CV-0113","decisions":{"Maria Ortiz@32400#1":{"identity":{"people":["maria ortiz","alma reyes"]},"matched":"maria ortiz","pointed_to":["maria ortiz"]}},"grace":"two_minutes","paperwork_by_date":{"":{"entries":[{"person_id":"sam whitfield","name":"Sam Whitfield","extent":{"whole_case":["26 cv 0113","26-CV-0113"]}}],"notes":[{"person_id":"alma reyes","name":"Alma Reyes","case_id":"26 cv 0113","number":"26-CV-0113","text":"Sworn"}],"signatures":{"by_case":{"26 cv 0113":{"name":"T. Brooks","paper":{"case_id":"26 cv 0113","heading":"","number":"26-CV-0113","title":"","heard":"9:05–9:20","cautions":[],"rows":[{"person_id":"amara okafor","name":"Amara Okafor","role":"Judge","devices":["Amara Okafor"],"status":"present","was_kept_waiting":false,"tally":{"attending":900,"courtroom":0,"waiting":0,"dropout":0,"away":0},"stretches":[{"span":{"start":32700,"end":33600},"presence":"attending"}],"remarks":[],"note":""},{"person_id":"maria ortiz","name":"Maria Ortiz","role":"Defendant","devices":["Maria Ortiz"],"status":"present","was_kept_waiting":false,"tally":{"attending":900,"courtroom":0,"waiting":0,"dropout":0,"away":0},"stretches":[{"span":{"start":32700,"end":33600},"presence":"attending"}],"remarks":[],"note":""},{"person_id":"alma reyes","name":"Alma Reyes","role":"Witness","devices":["Maria Ortiz"],"status":"present","was_kept_waiting":false,"tally":{"attending":900,"courtroom":0,"waiting":0,"dropout":0,"away":0},"stretches":[{"span":{"start":32700,"end":33600},"presence":"attending"}],"remarks":[],"note":"Sworn"},{"person_id":"sam whitfield","name":"Sam Whitfield","role":"Counsel","devices":[],"status":"present","was_kept_waiting":false,"tally":{"attending":900,"courtroom":900,"waiting":0,"dropout":0,"away":0},"stretches":[{"span":{"start":32700,"end":33600},"presence":"courtroom"}],"remarks":["In the courtroom, as entered by the clerk, 15m 00s: 9:05:00–9:20:00"],"note":""}],"onlookers":[],"dropout_limit":"2 minutes"}}}}}},"early_paperwork":{"entries":[],"notes":[],"signatures":{"by_case":{}}}}
