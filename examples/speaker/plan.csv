# A made-up test. Its sweeps are sparse, and the vertical one stops at 600 MHz.
group,scan,tables
horizontal,h_low.csv,cal/bicon.csv,cal/cable.csv
horizontal,h_high.csv,cal/horn.csv,cal/cable.csv,cal/preamp.csv
vertical,v.csv,cal/hybrid.csv
