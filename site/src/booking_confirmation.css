.quotes li { flex-wrap: nowrap }
.quotes .number { flex: none }
