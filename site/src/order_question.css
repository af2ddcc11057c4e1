.order-question { display: grid; grid-template-columns: minmax(0, 1fr); gap: 0.5rem }
p { margin: 0 }
label { font-weight: 600; overflow-wrap: anywhere }
