{"stet_version": 2,"award": "RIVER-26","checksum": {"sha256": "d715932ff762987257e2599a50aa749ca1c296a160fadc248c8ca7852c0b407b"},"claims": [{"number": 1,"through": "2026-03-31","terms": {"award": "RIVER-26","start": "2026-01-01","end": "2027-12-31","categories": ["salaries","travel","supplies","partners"],"ceiling": 250000.00,"match_percent": 20.0000,"overhead_rates": [{"from": "2026-01-01","percent": 10.0000},{"from": "2026-04-01","percent": 12.5000}],"subawards": [{"name": "Delta Lab","cap": 25000.00}],"subaward_categories": ["partners"]},"lines": [{"spending": {"cost": {"id": "a","incurred": "2026-02-01","category": "partners","amount": 26000.00,"purpose": "reimbursement","subaward": "Delta Lab","description": "Tests"},"net": 25950.00},"after": {"direct": 25950.00,"matched": 0.00,"base": 25000.00,"rate": 10.0000,"overhead": 2500.00}}],"excluded": [{"cost": {"id": "b","incurred": "2026-02-01","category": "meals","amount": 5.00,"purpose": "reimbursement","description": "Lunch"},"reason": {"ineligible": "category_not_allowed"}}],"refunds": {"applied": [{"id": "s","received": "2026-03-01","cost_id": "a","amount": 50.00}],"excluded": [{"refund": {"id": "r","received": "2026-04-01","cost_id": "a","amount": 100.00},"reason": "after_period"}]},"before": {"costs": {"direct": 0.00,"overhead": 0.00,"matched": 0.00},"required_match": 0.00,"over_ceiling": 0.00,"shortfall": 0.00,"reimbursable": 0.00},"after": {"costs": {"direct": 25950.00,"overhead": 2500.00,"matched": 0.00},"required_match": 5690.00,"over_ceiling": 0.00,"shortfall": 5690.00,"reimbursable": 22760.00}}]}
