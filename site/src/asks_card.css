li { align-items: baseline }
.number { font-size: 1.1rem }
.ways { --gap: 0.4rem; margin-top: 0.5rem }
.ways a {
  max-width: 100%;
  height: auto;
  padding-block: 0.2rem;
  white-space: normal;
  overflow-wrap: anywhere;
}

@media print {
  .ways { display: none }
}
