.what-if { align-items: end }
.what-if input[type=range] { flex: 1 1 12rem; margin-bottom: .5rem }
.what-if p { flex-basis: 100%; max-width: none }
