.list { --sketch-height: 3rem; margin-block: 0.75rem }
