id,date,category,amount,use,subaward,refund_of,description
E-101,2026-01-31,salaries,18000.00,,,,Field staff
E-106,2026-03-28,supplies,900.00,,,,Late invoice for waders
E-201,2026-05-15,partners,8000.00,,Delta Lab,,Water testing
E-202,2026-06-30,salaries,7000.00,match,,,Director's time
E-203,2026-07-02,travel,300.00,,,,Truck rental
R-1,2026-04-20,,-200.00,,,E-102,Airline credit
