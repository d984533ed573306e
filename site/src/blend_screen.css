.stats { margin-top: 1.5rem }
