.changed { display: block; font-weight: 500 }
