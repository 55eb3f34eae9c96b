# Drill Core Depth Scales

An HTTP service where shipboard scientists define measurement types and alternative depth scales, and any sample can be served on any scale.
