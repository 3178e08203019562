small { display: block; font-weight: 400 }
.essential span { font-weight: 600 }
.stage { white-space: nowrap }
