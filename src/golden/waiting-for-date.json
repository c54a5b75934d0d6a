{"stet_version":2,"award":"A-1","checksum":{"sha256":"20af3cf088cfb53c71031eab29c139e8d0cd0b4067f1d47c02ba8d4706bc4131"},"claims":[{"number":1,"through":"2026-03-31","terms":{"award":"A-1","start":"2026-01-01","end":"2026-12-31","categories":["salaries","travel"],"ceiling":100000.00,"match_percent":20.0000,"overhead_rates":[{"from":"2026-01-01","percent":10.0000}],"subawards":[],"subaward_categories":[]},"lines":[{"spending":{"cost":{"id":"E-1","incurred":"2026-01-31","category":"salaries","amount":10000.00,"purpose":"reimbursement","description":"Field staff"},"net":10000.00},"after":{"direct":10000.00,"matched":0.00,"base":10000.00,"rate":10.0000,"overhead":1000.00}},{"spending":{"cost":{"id":"E-2","incurred":"2026-02-12","category":"travel","amount":2000.00,"purpose":"reimbursement","description":"Flights"},"net":2000.00},"after":{"direct":2000.00,"matched":0.00,"base":2000.00,"rate":10.0000,"overhead":200.00}},{"spending":{"cost":{"id":"M-1","incurred":"2026-03-31","category":"salaries","amount":1000.00,"purpose":"matching","description":"Director"},"net":1000.00},"after":{"direct":0.00,"matched":1000.00,"base":0.00,"rate":0.0000,"overhead":0.00}}],"excluded":[],"refunds":{"applied":[],"excluded":[{"refund":{"id":"R-2","received":"2026-07-05","cost_id":"E-2","amount":500.00},"reason":"after_period"}]},"before":{"costs":{"direct":0.00,"overhead":0.00,"matched":0.00},"required_match":0.00,"over_ceiling":0.00,"shortfall":0.00,"reimbursable":0.00},"after":{"costs":{"direct":12000.00,"overhead":1200.00,"matched":1000.00},"required_match":2840.00,"over_ceiling":0.00,"shortfall":1840.00,"reimbursable":11360.00}}]}
