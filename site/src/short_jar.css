.lacking { margin-block: 0.3rem 0 }
