label { gap: 0.15rem }
small { font-size: 0.75rem; line-height: 1.25 }
input { width: 100%; min-width: 0; font-weight: 600 }
input::placeholder { font-weight: 400 }
