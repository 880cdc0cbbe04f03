.risky { max-height: 6lh; overflow-y: auto; }
