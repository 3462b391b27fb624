label { font-size: 0.85rem; font-weight: 400 }
.minimum { width: 18rem; gap: 0 }
