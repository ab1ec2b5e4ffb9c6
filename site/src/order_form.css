.fields { display: grid; grid-template-columns: minmax(0, 1fr) 4.5rem; gap: .6rem; font-weight: 700; }
.fields label { margin: 0; }
.fields small { font-weight: 400; }
.fields select { min-width: 0; }

.orders { display: grid; grid-template-columns: 2.6rem repeat(3, minmax(0, 1fr)); align-items: center; gap: .3rem; }
.orders select { width: 100%; min-width: 0; padding-inline: .3rem; background-image: none; background-color: #fbf3df; text-align: center; font-size: .85rem; }
