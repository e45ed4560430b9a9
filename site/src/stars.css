.stars { margin-right: 0.5rem; color: #f2c14e; letter-spacing: 0.1em }
