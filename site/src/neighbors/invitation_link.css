.invitation { display: grid; grid-template-columns: 1fr auto; align-items: end; gap: .5rem }
.invitation input { min-width: 0; width: 100%; text-overflow: ellipsis }
