{"acme": ["BANK"], "idle": []}
