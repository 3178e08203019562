button { font-size: .9rem; font-weight: 400; white-space: nowrap }
