# A client that's cut off from ben learns of the commit from ana, before it crashes.
calendars ana ben
clients app
delay 5ms 5ms
at 1s cut app ben/1
at 1s cut app ben/2
at 1s cut app ben/3
at 2s book park by app within 500ms from 2027-01-11T09:00 to 2027-01-11T12:00 with ana ben
at 3s crash app
