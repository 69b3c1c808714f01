.time-form { display: flex; flex-flow: row wrap; align-items: end; gap: .5rem; max-width: none }

@media print { .time-form { display: none } }
