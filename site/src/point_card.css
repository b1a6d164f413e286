.point { display: grid; gap: 0.75rem; scroll-margin-top: 4.5rem }
.grievance { font-size: 1.05rem }
