.changed { font-size: .875rem }
