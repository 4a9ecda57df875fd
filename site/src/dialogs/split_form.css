.parts { display: grid; grid-template-columns: 4.5rem 1fr 4.5rem; align-items: center; font-weight: 600; }
.parts input { width: 100%; }
.parts span:last-child { text-align: end; }
