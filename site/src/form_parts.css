.minutes { align-items: end }
.minutes label { width: 6rem }
