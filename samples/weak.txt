200 1000 1.468
3.184 3.449 3.471 3.481 3.477 0.920 0.091 -0.027 -0.101 -0.051 -0.055 -0.104
-0.038 -0.088 -0.149 -0.162 -0.020 -0.040 -0.086 -0.052 -0.088 -0.114 -0.094 -0.048
-0.153 -0.202 -0.212 -0.135 -0.201 -0.148 -0.153 -0.177 -0.114 -0.242 -0.090 -0.130
-0.073 -0.160 -0.165 -0.201 -0.247 -0.183 -0.154 -0.183 -0.133 -0.202 -0.157 -0.087
-0.221 -0.189 -0.257 -0.236 -0.229 -0.188 -0.180 -0.229 -0.231 -0.204 -0.224 -0.254
-0.286 -0.291 -0.332 -0.253 -0.380 -0.211 -0.295 -0.243 -0.232 -0.237 -0.297 -0.328
-0.262 -0.332 -0.252 -0.328 -0.271 -0.359 -0.341 -0.263 -0.360 -0.305 -0.342 -0.429
-0.304 -0.414 -0.394 -0.322 -0.398 -0.321 -0.344 -0.384 -0.364 -0.479 -0.340 -0.402
-0.493 -0.452 -0.355 -0.384 -0.433 -0.426 -0.459 -0.466 -0.462 -0.416 -0.392 -0.494
-0.383 -0.478 -0.345 -0.445 -0.430 -0.488 -0.380 -0.511 -0.479 -0.561 -0.466 -0.421
-0.464 -0.497 -0.487 -0.486 -0.517 -0.474 -0.472 -0.458 -0.552 -0.480 -0.479 -0.589
-0.520 -0.492 -0.600 -0.625 -0.535 -0.561 -0.526 -0.559 -0.595 -0.547 -0.533 -0.602
-0.644 -0.529 -0.520 -0.707 -0.686 -0.683 -0.563 -0.613 -0.641 -0.634 -0.701 -0.682
-0.650 -0.866 -0.784 -0.785 -0.847 -0.806 -0.931 -0.762 -0.841 -0.754 -0.713 -0.865
-0.761 -0.759 -0.774 -0.826 -0.860 -0.929 -0.901 -0.829 -0.859 -0.779 -0.882 -0.819
-0.808 -0.778 -0.821 -1.024 -0.777 -0.815 -0.907 -0.869 -0.882 -0.836 -0.798 -0.741
-0.896 -0.888 -0.987 -0.908 -0.971 -1.099 -0.920 -0.829 -1.096 -0.979 -0.896 -0.852
-1.063 -0.826 -0.898 -0.994 -0.895 -0.913 -1.031 -0.976 -0.958 -0.902 -1.009 -1.008
-0.904 -0.910 -1.026 -1.035 -1.136 -0.926 -1.136 -0.918 -1.055 -1.048 -1.043 -1.154
-1.070 -1.138 -0.926 -1.094 -1.082 -0.977 -1.131 -1.145 -1.043 -1.036 -1.183 -1.164
-1.031 -1.118 -1.112 -1.180 -1.054 -1.157 -1.018 -1.089 -1.110 -1.255 -1.097 -1.089
-1.261 -1.177 -1.130 -1.181 -1.111 -1.187 -1.324 -1.197 -1.217 -1.350 -1.250 -1.259
-1.275 -1.195 -1.284 -1.226 -1.127 -1.194 -1.291 -1.312 -1.255 -1.339 -1.213 -1.212
-1.297 -1.118 -1.295 -1.339 -1.314 -1.340 -1.444 -1.338 -1.371 -1.268 -1.261 -1.213
-1.392 -1.250 -1.223 -1.389 -1.161 -1.393 -1.253 -1.359 -1.325 -1.376 -1.325 -1.293
-1.319 -1.341 -1.271 -1.350 -1.337 -1.391 -1.325 -1.331 -1.342 -1.375 -1.441 -1.370
-1.460 -1.489 -1.428 -1.342 -1.518 -1.385 -1.632 3.049 3.283 3.301 3.298 3.275
-0.063 -1.729 -1.858 -1.769 -1.922 -1.727 -1.847 -1.791 -1.952 -2.108 -2.050 -1.982
-1.905 -2.068 -1.887 -2.103 -2.064 -1.959 -1.989 -1.938 -2.019 -1.780 -2.167 -2.071
-2.096 -1.908 -1.949 -2.016 -2.031 -1.932 -1.981 -1.891 -2.032 -1.758 -1.896 -1.949
-2.167 -2.062 -2.007 -2.100 -2.005 -1.844 -1.998 -1.869 -2.185 -2.317 -1.960 -2.068
-2.222 -2.164 -2.131 -2.147 -2.001 -2.044 -2.237 -2.250 -2.019 -2.126 -2.110 -2.066
-2.213 -2.391 -2.334 -2.180 -2.230 -2.197 -2.284 -2.164 -1.922 -2.126 -2.278 -2.208
-2.133 -2.070 -2.041 -2.300 -2.141 -2.183 -2.048 -2.556 -2.245 -2.174 -2.108 -2.260
-2.063 -2.112 -2.389 -2.163 -2.268 -2.146 -2.279 -2.237 -2.409 -2.296 -2.280 -2.262
-2.241 -2.236 -2.232 -2.083 -2.256 -2.266 -2.452 -2.431 -2.250 -2.556 -2.345 -2.365
-2.313 -2.566 -2.420 -2.619 -2.514 -2.279 -2.287 -2.768 -2.408 -2.261 -2.512 -2.396
-2.244 -2.262 -2.672 -2.417 -2.479 -2.397 -2.709 -2.294 -2.306 -2.628 -2.494 -2.466
-2.275 -2.342 -2.534 -2.327 -2.380 -2.106 -2.409 -2.409 -2.506 -2.635 -2.485 -2.164
-2.434 -2.476 -2.502 -2.175 -2.271 -2.141 -2.691 -2.473 -2.601 -2.289 -2.552 -2.564
-2.487 -2.292 -2.467 -2.484 -2.314 -2.506 -2.729 -2.570 -2.308 -2.551 -2.544 -2.391
-2.767 -2.547 -2.529 -2.675 -2.796 -2.673 -2.661 -2.510 -2.592 -2.713 -2.812 -2.788
3.355 3.622 3.655 3.650 3.659 -0.154 -2.474 -3.039 -3.395 -3.675 -2.883 -3.271
-3.383 -3.147 -2.915 -3.325 -3.484 -3.415 -3.304 -3.312 -3.724 -3.264 -3.062 -3.318
-3.568 -3.265 -3.638 -3.213 -3.327 -3.835 -3.513 -3.262 -3.538 -3.370 -3.416 -3.598
-3.556 -3.871 -3.604 -3.590 -3.638 -3.432 -3.367 -3.782 -3.481 -3.490 -3.639 -3.315
-3.544 -3.779 -3.495 -3.576 -3.421 -4.369 -3.536 -3.527 -3.825 -3.368 -3.815 -3.364
-3.406 -3.485 -3.629 -3.501 -3.510 -3.641 -3.631 -3.631 -3.185 -3.408 -3.768 -4.185
-3.934 -3.550 -3.552 -3.233 -3.253 -3.686 -3.768 -3.510 -3.588 -3.379 -3.733 -3.538
-3.515 -3.341 -3.585 -3.445 -3.761 -3.855 -4.005 -3.369 -3.530 -3.914 -3.684 -4.235
-3.704 -3.265 -3.892 -4.491 -3.167 -3.726 -3.973 -4.096 -3.571 -3.991 -3.890 -3.676
-4.015 -3.671 -4.114 -3.338 -3.998 -3.818 -4.010 -3.768 -4.046 -3.767 -3.453 -3.914
-3.621 -3.485 -3.612 -3.598 -3.892 -3.739 -3.571 -3.746 -3.997 -4.091 -3.803 -3.654
-3.912 -3.964 -3.798 -3.916 -4.025 -3.718 -3.929 -4.544 -3.672 -4.099 -3.734 -3.552
-3.602 -3.629 -3.575 -4.267 -4.209 -4.138 -4.043 -3.893 -3.636 -3.553 -3.985 -4.344
-3.909 -4.135 -4.060 -3.415 -4.318 -4.145 -4.107 -4.095 -3.723 -4.102 -4.000 -4.294
-3.793 -4.163 -4.039 -3.643 -3.968 -4.066 -4.060 -4.321 -4.351 -4.280 -3.770 -4.319
-3.791 -3.930 -4.244 -4.239 -4.105 -3.980 -4.258 -4.612 -4.635 -4.226 -4.086 -4.554
-3.820 -4.417 -4.144 -4.203 -3.491 -3.977 -4.190 -4.365 -4.197 -4.210 -4.776 -4.101
-3.939 -4.011 -3.950 -3.865 -4.045 -4.144 -4.683 -4.670 -4.371 -4.638 -4.290 -4.096
-4.439 -4.724 -4.089 -4.349 -3.871 -3.980 -4.036 -4.794 -4.418 -4.067 -4.246 -4.573
-4.146 -4.229 -4.352 -4.644 -4.086 -4.229 -4.695 -4.640 -4.153 -3.992 -4.837 -4.067
-4.348 -4.402 -4.103 -4.863 -4.516 -4.815 -5.573 -4.016 -4.522 -4.939 -3.876 -4.638
-4.259 -4.771 -4.137 -4.562 -4.354 -4.174 -4.501 -4.125 -4.242 -4.568 -4.662 -4.269
-4.608 -4.262 -3.946 -4.739 -4.625 -4.285 -3.862 -4.988 -4.583 -4.472 -4.685 -3.838
-3.887 -4.107 -4.117 -4.365 -4.984 -4.381 -4.597 -4.810 -4.306 -4.376 -4.679 -4.340
-4.537 -4.371 -4.574 -4.055 -4.558 -4.680 -4.381 -4.574 -4.739 -4.614 -4.532 -3.839
-4.192 -4.120 -4.498 -4.837 -5.379 -4.668 -4.541 -5.111 -5.455 -4.669 -5.031 -4.322
-4.597 -4.969 -4.769 -4.180 -4.592 -4.803 -5.410 -5.210 -4.777 -4.317 -4.772 -4.835
-5.100 -4.820 -4.312 -5.624 -4.488 -4.133 -4.617 -4.843 -4.466 -5.569 -4.631 -5.066
-5.018 -4.890 -4.618 -4.402 -4.179 -5.189 -5.317 -5.149 -4.884 -5.055 -5.175 -4.955
-4.792 -5.113 -4.633 -5.054 -4.843 -4.050 -4.716 -4.347 -5.507 -4.859 -4.862 -5.252
-4.387 -5.145 -5.307 -4.769 -5.029 -4.990 -4.897 -4.757 -5.401 -4.343 -5.035 -5.248
-4.929 -4.642 -5.622 -5.059 -4.680 -4.627 -5.983 -5.603 -5.011 -4.768 -4.366 -4.603
-4.504 -5.757 -5.091 -4.612 -4.736 -5.546 -5.307 -4.635 -6.005 -4.736 -5.237 -5.025
-5.478 -4.548 -4.866 -5.462 -5.826 -4.426 -6.734 -5.548 -4.509 -4.434 -5.485 -4.792
-5.480 -4.714 -4.845 -5.128 -5.207 -5.494 -4.498 -5.794 -4.494 -5.179 -5.400 -5.846
-5.146 -5.676 -5.710 -5.230 -5.872 -5.358 -5.319 -5.212 -5.532 -5.036 -4.819 -4.495
-6.153 -4.776 -5.131 -5.173 -4.771 -5.506 -5.648 -5.509 -4.673 -5.055 -5.461 -5.500
-5.476 -6.382 -5.584 -4.831 -5.296 -5.236 -4.527 -4.984 -5.571 -5.332 -5.875 -4.563
-5.102 -5.062 -5.444 -5.585 -5.217 -4.589 -5.297 -4.683 -4.464 -4.958 -6.081 -5.171
-4.771 -5.283 -6.688 -6.256 -5.724 -6.061 -5.294 -5.150 -5.291 -5.479 -6.852 -4.503
-5.474 -4.797 -6.058 -5.032 -5.148 -5.010 -4.834 -5.148 -4.606 -7.103 -5.268 -4.621
-4.816 -5.528 -5.595 -5.264 -5.359 -8.108 -6.392 -6.374 -5.197 -4.956 -4.746 -4.905
-5.700 -5.151 -5.852 -7.307 -4.743 -6.586 -5.651 -5.850 -5.585 -5.333 -6.104 -5.813
-6.420 -5.534 -4.485 -4.984 -5.862 -5.286 -5.601 -6.058 -6.451 -7.224 -4.976 -5.945
-5.612 -4.791 -7.416 -5.492 -5.293 -6.299 -6.744 -4.892 -5.406 -5.590 -5.660 -6.189
-6.277 -5.718 -5.930 -5.549 -6.184 -5.203 -5.164 -6.171 -6.547 -5.096 -6.612 -5.753
-5.020 -5.839 -4.486 -5.308 -5.950 -5.891 -6.325 -6.572 -5.401 -5.106 -5.715 -5.138
-5.356 -5.613 -5.183 -5.330 -6.281 -4.991 -4.895 -6.545 -5.647 -6.471 -5.585 -4.873
-5.368 -6.572 -5.932 -5.000 -6.513 -4.810 -5.576 -7.101 -6.091 -5.998 -4.718 -7.467
-5.423 -5.906 -8.558 -5.760 -6.360 -5.080 -5.259 -7.439 -6.477 -7.047 -5.910 -5.613
-6.382 -5.075 -6.093 -5.711 -5.109 -4.879 -4.954 -5.443 -5.770 -6.145 -6.169 -5.543
-6.236 -5.461 -6.320 -6.074 -5.976 -5.612 -5.574 -6.379 -5.974 -5.673 -5.438 -6.852
-5.286 -6.360 -5.506 -6.142 -6.651 -6.544 -5.859 -5.798 -6.719 -5.579 -6.420 -5.579
-6.176 -5.778 -5.189 -6.723 -6.001 -6.328 -7.011 -5.000 -7.026 -6.069 -5.945 -5.692
-5.200 -6.326 -7.104 -5.924 -5.971 -7.520 -6.625 -5.771 -5.571 -6.118 -5.791 -7.073
-6.661 -5.971 -5.977 -6.275 -5.159 -5.897 -5.508 -5.890 -5.844 -6.325 -5.795 -4.860
-6.466 -7.133 -5.457 -7.244 -9.496 -6.782 -8.304 -6.944 -5.531 -6.785 -8.082 -7.547
-6.922 -6.790 -7.123 -5.898 -6.983 -6.753 -7.089 -5.938 -7.023 -5.645 -6.270 -6.802
-5.698 -5.782 -7.243 -5.400 -6.405 -5.541 -5.400 -5.752 -5.336 -7.078 -12.069 -5.958
-7.617 -5.585 -6.758 -7.307 -7.780 -6.397 -7.983 -6.241 -6.149 -6.512 -7.597 -5.937
-7.088 -6.585 -8.838 -7.035 -6.361 -6.459 -6.938 -6.168 -5.836 -8.159 -6.266 -5.755
-7.807 -6.610 -7.063 -7.341 -7.491 -5.987 -7.865 -5.972 -6.976 -7.841 -8.454 -5.327
-7.039 -6.545 -10.569 -8.081 -6.730 -11.557 -5.661 -8.095 -6.144 -13.880 -7.403 -9.888
-5.762 -6.278 -6.645 -6.952 -6.370 -5.547 -5.745 -6.969 -7.667 -6.795 -6.371 -7.201
-7.036 -7.312 11.485 11.754 11.787 11.789 11.781 7.442 3.083 -1.290 -6.869 -6.658
-11.070 -15.123 -8.843 -9.251 -9.820 -11.561 -8.339 -8.148 -14.703 -11.326 -8.776 -7.214
-11.373 -7.403 -7.095 -8.004 -8.644 -9.941 -10.646 -10.703 -7.446 -11.774 -11.038 -8.413
-14.481 -10.799 -12.585 -13.791 -10.801 -8.612 -7.356 -8.125 -6.548 -11.035 -9.356 -9.098
-9.713 -9.503 -10.032 -7.726 -8.090 -9.714 -11.256 -11.826 -8.382 -9.402 -10.783 -14.633
-8.408 -11.225 -6.188 -12.846 -7.272 -11.829 -8.489 -15.679 -8.098 -14.354 -9.342 -9.671
-9.847 -11.699 -9.838 -7.622 -8.783 -10.143 -8.232 -9.668 -14.414 -8.144 -8.016 -9.653
-10.917 -10.612 -8.321 -9.384 -7.380 -9.101 -9.345 -9.152 -7.973 -10.009 -8.171 -9.728
-7.833 -8.923 -10.156 -6.741 -6.811 -11.925 -9.995 -8.988 -9.316 -8.985 -12.063 -6.671
-10.475 -7.647 -8.507 -7.513 -9.057 -10.955 -6.898 -13.704 -7.443 -8.365 -9.430 -12.730
-8.337 -6.477 -7.508 -8.777 -9.849 -10.716 -7.627 -9.681 -8.416 -7.715 -7.412 -8.334
-7.652 -9.968 -8.278 -8.849 -13.460 -9.501 -7.023 -8.878 -6.719 -14.427 -9.833 -8.734
-10.589 -7.880 -9.268 -9.285 -8.156 -9.176 -12.051 -10.603 -10.124 -11.497 -8.479 -8.894
-9.179 -9.328 -12.364 -11.681 -8.471 -9.727 -9.416 -8.984 -9.005 -14.859 -8.768 -10.471
-9.959 -8.305 -9.068 -7.723 -9.444 -8.117 -9.403 -10.101 -9.461 -9.751 -8.366 -9.208
-17.426 -14.859 -14.973 -11.660 -8.843 -9.457 -17.965 -8.718 -6.561 -8.661 -6.660 -15.392
-9.894 -8.339 -8.570 -15.836 -7.674 -8.347 -13.255 -6.293 -7.590 -9.992 -8.168 -8.827
-12.078 -7.923 -10.739 -9.257 -8.930 -8.680 -7.819 -9.350 -7.247 -10.274 -8.786 -10.255
-17.503 -8.356 -10.988 -11.211 -9.040 -13.897 -17.504 -8.259 -13.089 -9.407 -9.225 -13.535
