.walk-number { display: block }
