.computers { display: flex; flex-wrap: wrap; gap: .5rem }
.computers p { width: 100%; margin: 0; font-size: .875rem }
