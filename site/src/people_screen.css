#stuck { display: block }
#stuck p { margin: 0; font-weight: 600 }
#stuck ul { display: grid; gap: 0.25rem; margin: 0.5rem 0 0; padding: 0; list-style: none; overflow-wrap: anywhere }
