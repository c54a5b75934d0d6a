{"stet_version":2,"award":"RIVER-26","checksum":{"sha256":"686f0ff2f7534aa3716d4852d14baa1902034d3f69b1131fc7d888cc67fc7d3a"},"claims":[{"number":1,"through":"2026-03-31","terms":{"award":"RIVER-26","start":"2026-01-01","end":"2027-12-31","categories":["salaries","travel","supplies","partners"],"ceiling":250000.00,"match_percent":20.0000,"overhead_rates":[{"from":"2026-01-01","percent":10.0000},{"from":"2026-04-01","percent":12.5000}],"subawards":[{"name":"Delta Lab","cap":25000.00},{"name":"Delta Lab","cap":25000.00}],"subaward_categories":["partners"]},"lines":[{"spending":{"cost":{"id":"S-1","incurred":"2026-02-02","category":"partners","amount":25000.00,"purpose":"reimbursement","subaward":"Delta Lab","description":"Testing"},"net":25000.00},"after":{"direct":25000.00,"matched":0.00,"base":25000.00,"rate":10.0000,"overhead":2500.00}},{"spending":{"cost":{"id":"S-2","incurred":"2026-03-02","category":"partners","amount":25000.00,"purpose":"reimbursement","subaward":"Delta Lab","description":"Testing"},"net":25000.00},"after":{"direct":25000.00,"matched":0.00,"base":25000.00,"rate":10.0000,"overhead":2500.00}}],"excluded":[],"refunds":{"applied":[],"excluded":[]},"before":{"costs":{"direct":0.00,"overhead":0.00,"matched":0.00},"required_match":0.00,"over_ceiling":0.00,"shortfall":0.00,"reimbursable":0.00},"after":{"costs":{"direct":50000.00,"overhead":5000.00,"matched":0.00},"required_match":11000.00,"over_ceiling":0.00,"shortfall":11000.00,"reimbursable":44000.00}}]}
