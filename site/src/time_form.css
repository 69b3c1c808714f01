.time-form { display: flex; flex-flow: row wrap; align-items: end; gap: .5rem; max-width: none }

.time-form button { align-self: end }

@media print { .time-form { display: none } }
