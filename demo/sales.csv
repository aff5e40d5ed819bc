Table 1: Sales by town (£000),,,,,,,,
,,2023,,,,2024,,
Region,Town,Q1,Q2,Total,,Q1,Q2,Total
North,Leeds,"1,200",950,"2,150",,"1,310",990,"2,300"
,York,400,-,400,,420,35*,455
,Total,"1,600",950,"2,550",,"1,730","1,025","2,755"

South,Bath,610,640,"1,250",,700,720,"1,420"
,Total,610,640,"1,250",,700,720,"1,420"

Total,,"2,210","1,590","3,800",,"2,430","1,745","4,175"
* Provisional,,,,,,,,
Source: made up for this demo,,,,,,,,
