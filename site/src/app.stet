import ./paper { Paper }

view Page() { <main><Paper/></main> }
