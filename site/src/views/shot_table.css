section { margin-block: 1.5rem 2rem }
