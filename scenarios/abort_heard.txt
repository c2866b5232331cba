# A client that's cut off from ben learns of the abort from ana, and gives up before it crashes.
replicas 1
calendars ana ben
clients desk app
at 0s book swim by desk from 2027-01-11T09:00 to 2027-01-11T12:00 with ben
at 1s cut app ben/1
at 2s book park by app within 500ms from 2027-01-11T09:00 to 2027-01-11T12:00 with ana ben
at 3s crash app
