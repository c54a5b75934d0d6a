id,date,category,amount,use,subaward,refund_of,description
E-100,2025-12-19,supplies,640.00,,,,Sample bottles
E-101,2026-01-31,salaries,18000.00,,,,Field staff
E-102,2026-02-12,travel,1200.00,,,,Flights to the site
E-103,2026-03-15,partners,20000.00,,Delta Lab,,Water testing
E-104,2026-03-20,meals,180.00,,,,Team dinner
E-105,2026-03-31,salaries,6000.00,match,,,Director's time
