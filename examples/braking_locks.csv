name,period_us,execution_us,deadline_us,jitter_us,locks
wheel_speed,1000,200,1000,50,wheel_data:20
valve_drive,2000,300,2000,100,
abs_control,5000,900,5000,250,wheel_data:60
brake_request,10000,400,6000,4600,can_tx:50
diagnostics,20000,1200,20000,0,can_tx:300 wheel_data:40
