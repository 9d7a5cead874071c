name,period_us,execution_us,deadline_us,jitter_us
wheel_speed,1000,200,1000,50
valve_drive,2000,300,2000,100
abs_control,5000,900,5000,250
brake_request,10000,400,6000,4600
diagnostics,20000,1200,20000,0
