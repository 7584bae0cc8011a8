p { margin: 0.35rem 0 0.1rem; }

.late-job {
  --bar-height: 0.35rem;
  display: grid;
  grid-template-columns: 1fr auto;
  gap: 0.1rem;
  align-items: baseline;
  width: 100%;
  padding: 0.3rem 0;
  text-align: start;
}
.late-job:hover cite { text-decoration: underline; }
.late { display: flex; align-items: center; font-size: 0.8rem; }
.whole { grid-column: 1 / -1; }
small { font-size: 0.72rem; }
