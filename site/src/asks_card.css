li { align-items: baseline }
.number { font-size: 1.1rem }
.ways { --gap: 0.4rem; margin-top: 0.5rem }

@media print {
  .ways { display: none }
}
