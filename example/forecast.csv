hour,node,demand
2027-01-07T22:00:00Z,station,2.8
2027-01-07T22:00:00Z,market,16.8
2027-01-07T22:00:00Z,harbour,11.2
2027-01-07T22:00:00Z,school,8.4
2027-01-07T22:00:00Z,heights,5.6
2027-01-07T23:00:00Z,station,2.2
2027-01-07T23:00:00Z,market,13.2
2027-01-07T23:00:00Z,harbour,8.8
2027-01-07T23:00:00Z,school,6.6
2027-01-07T23:00:00Z,heights,4.4
2027-01-08T00:00:00Z,station,1.8
2027-01-08T00:00:00Z,market,10.8
2027-01-08T00:00:00Z,harbour,7.2
2027-01-08T00:00:00Z,school,5.4
2027-01-08T00:00:00Z,heights,3.6
2027-01-08T01:00:00Z,station,1.6
2027-01-08T01:00:00Z,market,9.6
2027-01-08T01:00:00Z,harbour,6.4
2027-01-08T01:00:00Z,school,4.8
2027-01-08T01:00:00Z,heights,3.2
2027-01-08T02:00:00Z,station,1.5
2027-01-08T02:00:00Z,market,9.0
2027-01-08T02:00:00Z,harbour,6.0
2027-01-08T02:00:00Z,school,4.5
2027-01-08T02:00:00Z,heights,3.0
2027-01-08T03:00:00Z,station,1.6
2027-01-08T03:00:00Z,market,9.6
2027-01-08T03:00:00Z,harbour,6.4
2027-01-08T03:00:00Z,school,4.8
2027-01-08T03:00:00Z,heights,3.2
2027-01-08T04:00:00Z,station,2.0
2027-01-08T04:00:00Z,market,12.0
2027-01-08T04:00:00Z,harbour,8.0
2027-01-08T04:00:00Z,school,6.0
2027-01-08T04:00:00Z,heights,4.0
2027-01-08T05:00:00Z,station,2.8
2027-01-08T05:00:00Z,market,16.8
2027-01-08T05:00:00Z,harbour,11.2
2027-01-08T05:00:00Z,school,8.4
2027-01-08T05:00:00Z,heights,5.6
