label { gap: 0.15rem }
input { width: 100%; min-width: 0; font-weight: 600 }
