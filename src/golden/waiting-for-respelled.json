{"stet_version":2,"award":"RIVER-26","checksum":{"sha256":"97a1914bd191333df5dc0fb79c467cae39fbe5f0937a29241d621865090df7bc"},"claims":[{"number":1,"through":"2026-03-31","terms":{"award":"RIVER-26","start":"2026-01-01","end":"2027-12-31","categories":["salaries","travel","supplies","partners"],"ceiling":250000.00,"match_percent":20.0000,"overhead_rates":[{"from":"2026-01-01","percent":10.0000},{"from":"2026-04-01","percent":12.5000}],"subawards":[{"name":"Delta Lab","cap":25000.00}],"subaward_categories":["partners"]},"lines":[],"excluded":[{"cost":{"id":"00420","incurred":"2026-04-02","category":"travel","amount":900.00,"purpose":"reimbursement","description":"Flight"},"reason":"after_period"}],"refunds":{"applied":[],"excluded":[]},"before":{"costs":{"direct":0.00,"overhead":0.00,"matched":0.00},"required_match":0.00,"over_ceiling":0.00,"shortfall":0.00,"reimbursable":0.00},"after":{"costs":{"direct":0.00,"overhead":0.00,"matched":0.00},"required_match":0.00,"over_ceiling":0.00,"shortfall":0.00,"reimbursable":0.00}},{"number":2,"through":"2026-06-30","terms":{"award":"RIVER-26","start":"2026-01-01","end":"2027-12-31","categories":["salaries","travel","supplies","partners"],"ceiling":250000.00,"match_percent":20.0000,"overhead_rates":[{"from":"2026-01-01","percent":10.0000},{"from":"2026-04-01","percent":12.5000}],"subawards":[{"name":"Delta Lab","cap":25000.00}],"subaward_categories":["partners"]},"lines":[{"spending":{"cost":{"id":"420","incurred":"2026-04-02","category":"travel","amount":900.00,"purpose":"reimbursement","description":"Flight"},"net":900.00},"after":{"direct":900.00,"matched":0.00,"base":900.00,"rate":12.5000,"overhead":112.50}}],"excluded":[],"refunds":{"applied":[],"excluded":[]},"before":{"costs":{"direct":0.00,"overhead":0.00,"matched":0.00},"required_match":0.00,"over_ceiling":0.00,"shortfall":0.00,"reimbursable":0.00},"after":{"costs":{"direct":900.00,"overhead":112.50,"matched":0.00},"required_match":202.50,"over_ceiling":0.00,"shortfall":202.50,"reimbursable":810.00}},{"number":3,"through":"2026-09-30","terms":{"award":"RIVER-26","start":"2026-01-01","end":"2027-12-31","categories":["salaries","travel","supplies","partners"],"ceiling":250000.00,"match_percent":20.0000,"overhead_rates":[{"from":"2026-01-01","percent":10.0000},{"from":"2026-04-01","percent":12.5000}],"subawards":[{"name":"Delta Lab","cap":25000.00}],"subaward_categories":["partners"]},"lines":[],"excluded":[],"refunds":{"applied":[],"excluded":[{"refund":{"id":"R-1","received":"2026-08-01","cost_id":"00420","amount":900.00},"reason":"cost_not_claimed"}]},"before":{"costs":{"direct":900.00,"overhead":112.50,"matched":0.00},"required_match":202.50,"over_ceiling":0.00,"shortfall":202.50,"reimbursable":810.00},"after":{"costs":{"direct":900.00,"overhead":112.50,"matched":0.00},"required_match":202.50,"over_ceiling":0.00,"shortfall":202.50,"reimbursable":810.00}}]}
