.casualties { max-height: 35dvh; overflow-y: auto; overflow-wrap: anywhere }
.casualties ul { margin: 0; padding: 0; list-style: none }
