coarse,fine,received,light_time,station,margin,light_time_sigma
536540000,0,2016-12-31T21:08:20.0001Z,500.0,DSS-14,6.5,0.00002
536543600,1180,2016-12-31T22:08:20.0999Z,500.1,DSS-14,6.1,0.00002
536547200,2359,2016-12-31T23:08:20.2000Z,500.2,DSS-14,5.9,0.00002
536549000,2949,2016-12-31T23:38:20.2930Z,500.25,DSS-43,6.0,0.00003
536554400,4719,2017-01-01T01:08:19.4001Z,500.4,DSS-43,4.2,0.00003
536556200,5308,2017-01-01T01:38:21.7000Z,500.45,DSS-43,0.4,0.00090
536558000,5898,2017-01-01T02:08:19.4999Z,500.5,DSS-43,4.0,0.00003
600,0,2017-01-01T09:08:21.2000Z,501.2,DSS-63,7.0,0.00002
4200,1180,2017-01-01T10:08:21.3001Z,501.3,DSS-63,7.2,0.00002
7800,2359,2017-01-01T11:08:21.4000Z,501.4,DSS-63,6.8,0.00002
