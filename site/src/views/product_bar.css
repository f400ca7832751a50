.bar, .history, .name {
  display: flex;
  align-items: center;
  gap: 0.25rem;
}

.bar { flex-wrap: wrap }
.history { margin-left: auto }

.products {
  max-width: 100%;
  margin: 0 0.75rem 0 0;
}

.name input { width: 11rem }

@media (max-width: 40rem) {
  .products { width: 100% }
}

@media print {
  .bar { display: none }
}
