{"award": "RIVER-26","claims": [{"number": 1,"through": "2026-03-31","terms": {"award": "RIVER-26","start": "2026-01-01","end": "2027-12-31","categories": ["salaries","travel","supplies","partners"],"ceiling": 250000.00,"match_percent": 20.0000,"overhead_rates": [{"from": "2026-01-01","percent": 10.0000},{"from": "2026-04-01","percent": 12.5000}],"subawards": [{"name": "Delta Lab","cap": 25000.00}],"subaward_categories": ["partners"]},"lines": [{"spending": {"cost": {"id": "E-101","incurred": "2026-01-31","category": "salaries","amount": 18000.00,"purpose": "reimbursement","description": "Field staff"},"net": 18000.00},"after": {"direct": 18000.00,"matched": 0.00,"base": 18000.00,"rate": 10.0000,"overhead": 1800.00}},{"spending": {"cost": {"id": "E-102","incurred": "2026-02-12","category": "travel","amount": 1200.00,"purpose": "reimbursement","description": "Flights to the site"},"net": 1200.00},"after": {"direct": 1200.00,"matched": 0.00,"base": 1200.00,"rate": 10.0000,"overhead": 120.00}},{"spending": {"cost": {"id": "E-103","incurred": "2026-03-15","category": "partners","amount": 20000.00,"purpose": "reimbursement","subaward": "Delta Lab","description": "Water testing"},"net": 20000.00},"after": {"direct": 20000.00,"matched": 0.00,"base": 20000.00,"rate": 10.0000,"overhead": 2000.00}},{"spending": {"cost": {"id": "E-105","incurred": "2026-03-31","category": "salaries","amount": 6000.00,"purpose": "matching","description": "Director's time"},"net": 6000.00},"after": {"direct": 0.00,"matched": 6000.00,"base": 0.00,"rate": 0.0000,"overhead": 0.00}}],"excluded": [{"cost": {"id": "E-100","incurred": "2025-12-19","category": "supplies","amount": 640.00,"purpose": "reimbursement","description": "Sample bottles"},"reason": {"ineligible": {"before_start": "2026-01-01"}}},{"cost": {"id": "E-104","incurred": "2026-03-20","category": "meals","amount": 180.00,"purpose": "reimbursement","description": "Team dinner"},"reason": {"ineligible": "category_not_allowed"}}],"refunds": {"applied": [],"excluded": []},"before": {"costs": {"direct": 0.00,"overhead": 0.00,"matched": 0.00},"required_match": 0.00,"over_ceiling": 0.00,"shortfall": 0.00,"reimbursable": 0.00},"after": {"costs": {"direct": 39200.00,"overhead": 3920.00,"matched": 6000.00},"required_match": 9824.00,"over_ceiling": 0.00,"shortfall": 3824.00,"reimbursable": 39296.00}}]}
