// The page once wrote this backup of Chidi's cast, with March closed. An outline has made a partner
// called The company, with Femi and Gozie under it, and Emeka's last month is in the year 27.
pub const older_backup = `{"network":{"people":[[1,{"name":"Chidi","role":"partner","place":"","transfers":[]}],[2,{"name":"Bayo","role":"supervisor","place":"","first_supervisor":1,"transfers":[]}],[3,{"name":"Ada","role":"agent","place":"","first_supervisor":2,"transfers":[]}],[4,{"name":"Dayo","role":"supervisor","place":"","first_supervisor":1,"transfers":[]}],[5,{"name":"Emeka","role":"agent","place":"","first_supervisor":4,"transfers":[],"last_month":"0027-12"}],[6,{"name":"The company","role":"partner","place":"","transfers":[]}],[7,{"name":"Femi","role":"agent","place":"","first_supervisor":6,"transfers":[]}],[8,{"name":"Gozie","role":"agent","place":"","first_supervisor":6,"transfers":[]}]]},"entries":[{"date":"2027-03-05","agent":3,"amount":300000000,"fee":1000000},{"date":"2027-03-10","agent":5,"amount":400000000,"fee":800000},{"date":"2027-03-20","agent":3,"amount":100000000,"fee":400000},{"date":"2027-04-06","agent":3,"amount":100000000,"fee":200000},{"date":"2027-04-08","agent":7,"amount":300000000,"fee":1000000},{"date":"2027-04-08","agent":8,"amount":300000000,"fee":1000000}],"plans":{},"is_sample":false,"payroll":{"runs":[{"month":"2027-03","earnings":[[1,220000],[3,560000],[5,320000],[null,1100000]],"corrections":[],"debts":[]}]},"cleared":{}}`
