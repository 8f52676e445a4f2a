# Disk Full Forecasts

An HTTP service that predicts when customers' storage will fill.
