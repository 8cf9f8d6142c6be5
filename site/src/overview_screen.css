.area { display: block }
