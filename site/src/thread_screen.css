/* The look would keep a paragraph narrower than the posts. */
.notice { max-width: none }

.chosen-quote { display: grid; grid-template-columns: minmax(0, 1fr) auto; align-items: start; gap: .5rem }
.chosen-quote > b { grid-column: 1 / -1; font-size: .875rem; font-weight: 500 }
